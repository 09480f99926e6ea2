// Reads a file that puts some of a category's values in regions.
import csv

// The values are in the order of the file.
pub data Regions { category: Text, region_of: Map<Text, Text> }

pub type BadRegions =
  | not_utf8(line: Int)
  | not_csv(csv.ParseError)
  | bad_header(line: Int)
  | two_regions(line: Int, value: Text, earlier: Text)

pub BadRegions is Shown {
  fn text(self) -> Text {
    match self {
      :not_utf8(line) => "line {line}: the text isn't UTF-8"
      :not_csv(error) => "{error}"
      :bad_header(line) => "line {line}: expected the header CATEGORY,region"
      :two_regions(line, value, earlier) =>
        "line {line}: \"{value}\" is already in the region \"{earlier}\""
    }
  }
}

pub fn parse(bytes: [u8]) -> Regions fails BadRegions {
  text = bytes.utf8() else {
    offset = bytes.find_invalid_utf8() else never
    fail :not_utf8(1 + bytes[..offset].count(byte => byte == '\n'))
  }

  // A named reader would refuse the header for a category that's itself called "region".
  var reader = csv.reader(text, ',')
  _ = reader.next() catch e { fail :not_csv(e) }
  [category, "region"] = reader.row else fail :bad_header(reader.line)
  var regions = Regions { category, region_of: Map() }
  while reader.next() catch e { fail :not_csv(e) } {
    [value, region] =
      reader.row else fail :not_csv(csv.ParseError { line: reader.line, kind: :wrong_cell_count })
    regions.add(value, region, reader.line)
  }

  regions
}

fn Regions.add(edit self, value: Str, region: Str, line: Int) fails BadRegions {
  // A line is used or refused, and never moves a value out of the region that it was put in.
  claim succeeds == (((old @region_of).get(value) else region) == region)
  claim if succeeds { @region_of.get(value) == region }
  claim every other: Text {
    other == value or @region_of.get(other) == (old @region_of).get(other)
  }

  earlier = @region_of.get_or_insert(value, region)
  if earlier != region { fail :two_regions(line, value, earlier) }
}
