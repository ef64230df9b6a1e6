import ./fraction { Fraction }

fn measure_of(text: Str) -> Measure { (measure.read(text) else panic("it's a measure")).0 }

test "each measure of a twin is rounded by itself" {
  var division = Division.new()
  _ = division.take_share(Fraction.of(1, 3))
  total = Quantity.twin(measure_of("1 cup"), measure_of("125 g"))

  shown = for_kitchen(division, Division.new(), total.times(Fraction.of(2)))
  expect shown.total.write() == "2 cups / 250 g"
  expect shown.part(0).write() == "⅔ cup / 83 g" and shown.left().write() == "1⅓ cups / 167 g"
  expect exactly(division, Division.new(), total).part(0).write() == "⅓ cup / 41⅔ g"
}
