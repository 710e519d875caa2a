// The columns for a scene whose own lobster is 10 m tall, or none if the list is refused.
fn columns_for(text: Str) -> List<F64>? {
  (try Heights.read(text)).columns(10).map(height => F64(height))
}

test "the columns are in order, and have the scene's own height once" {
  expect columns_for("14,6") == [6.0, 10.0, 14.0]
  expect columns_for("10.0,7.50,008") == [7.5, 8.0, 10.0]
  expect columns_for("10") == [10.0]
}

test "six heights may be listed, whether or not the scene's own is one of them" {
  expect columns_for("4,5,6,7,8,9") == [4.0, 5.0, 6.0, 7.0, 8.0, 9.0, 10.0]
  expect columns_for("4,5,6,7,8,9,{each(10, 11)}") is none
}

test "a height is plain digits, perhaps with a point between them" {
  word = each("", ".", "8.", ".5", "1.2.3", "+8", "-8", "8.-1", "1e1", "1.0e1", "1_0", "8m", " 8")
  expect columns_for(word) is none and columns_for("6,{word}") is none
  expect columns_for(each("nan", "inf", "0x10", "٨", "6;8", "6,,8", ",6", "6, 8")) is none
}

test "a height is from 0.1 to 500, however many digits it has" {
  (zeros, nines) = ("0".repeat(30), "9".repeat(30))
  expect columns_for("0.1,500") == [0.1, 10.0, 500.0]
  expect columns_for("{zeros}.1{zeros},{zeros}500.{zeros}") == [0.1, 10.0, 500.0]
  for word in ["0", "0.0", "0.09", "500.1", "501", "0.0{nines}", "500.{zeros}1", nines] {
    expect columns_for(word) is none
  }
}

test "a height can't be given twice, however it's written" {
  expect columns_for(each("8,8", "8,6,8.0", "08,8", "10,10", "7.5,7.50")) is none
}
