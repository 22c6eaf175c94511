Golden Lotus Thai Kitchen
418 Alder Street · (503) 555-0142
Tuesday to Sunday, 11am to 9pm

STARTERS
Fresh Rolls (V) (GF) ............ 7
  rice paper, herbs and tamarind dip
Chicken Satay † ................. 9.50
  grilled skewers, cucumber relish
  add two skewers 4
Crispy Tofu - a vegan favorite ... 6.50

SOUPS (cup/bowl)
Tom Yum* ........................ 6/10
  lemongrass, lime leaf, mushrooms
Tom Kha (GF) .................... 6.50/11
  coconut milk and galangal
Wonton Soup ..................... 5/8/12

CURRIES - all 14.50, served with rice
Green Curry**
  eggplant, bamboo and sweet basil
Massaman †
  potato, onion and warm spices
Roast Duck Curry* ............... 18
  pineapple and cherry tomatoes
Add brown rice 1.50, roti 3

NOODLES              Lunch   Dinner
Pad Thai † ...................... 9/13
  rice noodles, egg, bean sprouts
Drunken Noodles* ................ 9.50/13.50
Crab Fried Noodles .............. 19

FROM THE GRILL
Crying Tiger Steak ^ ............ 22
Whole Snapper ................... MP

DRINKS
Thai Iced Tea ......... small 3.50 / large 5
Young Coconut (V) ............... 4

* spicy    ** very spicy    † contains peanuts
(V) = vegan    (GF) = gluten free
Please tell us about any allergies.
