const countries: List<Text> = ["CA", "DE", "FR", "JP", "NA", "US"]

fn regions_of(lines: Str) -> Regions { regions.parse("country,region\n{lines}") }

fn listed_names(lines: Str) -> List<Text> {
  naming = Naming.of(countries, regions_of(lines))
  List.filled_by(countries.size, key => naming.names[naming.key_for(u32(key))])
}

test "a region's name takes the place of its values, in the order of the names" {
  lines = "US,America\nDE,Kontinent\nCA,America\nFR,Kontinent\nJP,\nXX,Nowhere\n"
  expect listed_names(lines) == ["America", "Kontinent", "Kontinent", "", "NA", "America"]
  expect Naming.of(countries, regions_of(lines)).names == ["", "America", "Kontinent", "NA"]
  expect listed_names("") == countries
}

test "a region can't be named like a value that's in no region" {
  expect listed_names(each("US,NA\nCA,NA\n", "XX,NA\n")) fails AmbiguousName { name: "NA" }
  expect listed_names("US,na\nCA,NA \nDE,XX\n") == ["NA ", "XX", "FR", "JP", "NA", "na"]
}

test "it can if that value is in a region, and regions don't nest" {
  expect listed_names("US,NA\nNA,Africa\n") == ["CA", "DE", "FR", "JP", "Africa", "NA"]
  expect listed_names("US,US\nCA,US\n") == ["US", "DE", "FR", "JP", "NA", "US"]
  expect listed_names("US,CA\nCA,US\n") == ["US", "DE", "FR", "JP", "NA", "CA"]
}

test "the values that no row has are found in the order of the file" {
  expect absent_from(countries, regions_of("ZZ,a\nUS,a\nus,b\nZZ,a\n,c\n")) == ["ZZ", "us", ""]
}

test "a key that no value has means that the cube is damaged" {
  expect Naming.of(countries, regions_of("")).key_for(6) fails BadCube.damaged
}
