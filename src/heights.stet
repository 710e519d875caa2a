// The heights of lobster that the owner wants to compare.
import ./scene { Extent }

const max_listed = 6

// What's given for --heights.
pub type Heights { listed: List<Extent> }
  claim every later in 0..@listed.size, earlier in 0..later { @listed[earlier] != @listed[later] }

Heights is Shown {
  fn text(self) -> Text { @listed.map(height => "{height}").join(",") }
}

pub Heights is FromText {
  misfit = "must be one to six different heights from 0.1 to 500, as in 6,7.5,14"

  fn read(text: Str) -> Heights? {
    var listed = List<Extent>()
    for word in text.split(',') {
      height = try parse_height(word)
      if listed.has(height) or listed.size == max_listed { return none }
      listed.push(height)
    }

    Heights { listed }
  }
}

fn is_digits(text: Str) -> Bool {
  not text.is_empty() and text.bytes.all(byte => byte.is_digit())
}

fn parse_height(word: Str) -> Extent? {
  (whole, decimals) = word.cut('.')
  fraction = decimals else "0"
  if not is_digits(whole) or not is_digits(fraction) { return none }

  // With enough digits, a number that's just out of range would be rounded into it.
  meters = try whole.to_int()
  if meters == 0 and fraction.starts_with("0") { return none }
  if meters == 500 and fraction.bytes.any(digit => digit != '0') { return none }
  Extent.of(try word.to_float())
}

// The listed heights and the scene's own, each once, shortest first.
pub fn Heights.columns(self, own: Extent) -> List<Extent> {
  claim result.has(own) and every height in @listed { result.has(height) }
  claim every height in result { height == own or @listed.has(height) }
  claim every later in 0..result.size, earlier in 0..later { result[earlier] < result[later] }

  var columns = copy @listed
  columns.push_unique(own)
  columns.sorted_by(height => height)
}
