import ./fraction { Fraction }
import ./helpers { measure_in }

test "each measure of a twin is rounded by itself" {
  var division = Division.new()
  _ = division.take_share(Fraction.of(1, 3))
  total = Quantity.twin(measure_in("1 cup"), measure_in("125 g"))

  shown = for_kitchen(division, Division.new(), total.times(Fraction.of(2)))
  expect shown.total.write() == "2 cups / 250 g"
  expect shown.part(0).write() == "⅔ cup / 83 g" and shown.left().write() == "1⅓ cups / 167 g"
  expect exactly(division, Division.new(), total).part(0).write() == "⅓ cup / 41⅔ g"
}
