import ../conversion { typed_legend }
import ../helpers { listed, read, typed }

test "a dish that's said not to be gluten free isn't labeled so" {
  menu = """
    Lotus

    DESSERTS
    Cheesecake NOT GF ..... 5
    Tart Not GF ..... 5
    Torte no GF ..... 5
    Cake (NOT GF) ..... 5
    Waffle CAN BE MADE GF ..... 9
    Brownie GF ..... 4

    GF = gluten free
    """
  expect listed(menu) == [
    "Cheesecake NOT GF, 5",
    "Tart Not GF, 5",
    "Torte no GF, 5",
    "Cake (NOT GF), 5",
    "Waffle CAN BE MADE GF, 9",
    "Brownie, 4 [Gluten free]",
  ]

  (outline, dishes) = read(typed(menu))
  expect typed_legend(outline, dishes).map(mark => mark.symbol) == ["GF"]
}
