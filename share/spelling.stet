// Which spellings of a house number, or of a street's name, are the same. A household that was
// recorded under two would count twice.
import unicode

// Capitals, spaces and punctuation don't count, except that they keep two numbers apart. So "12 A"
// is "12a", and "12, Apt. 3" is "12 Apt 3", but "16/3" isn't "163".
pub fn key(text: Str) -> Text {
  var kept = "", follows_digit = false, follows_gap = false
  for character in unicode.name_key(text).chars {
    // Text that's pasted may have characters that can't be seen.
    if unicode.is_default_ignorable(character) { continue }
    if character.is_space() or unicode.is_punctuation_or_symbol(character) {
      follows_gap = true
      continue
    }

    is_digit = unicode.is_digit(character)
    if is_digit and follows_digit and follows_gap { kept.push(' ') }
    kept.push_char(character)
    follows_digit = is_digit
    follows_gap = false
  }

  kept
}

// The numbers in a house's address, without their leading zeros. Two spellings that have one in
// common may be the same home, though their keys differ.
pub fn numbers(text: Str) -> List<Text> {
  var found = List<Text>(), number: Text? = none
  for character in "{text} ".chars {
    if unicode.is_default_ignorable(character) { continue }
    if unicode.digit_value(character) is some(digit) {
      earlier = number else "0"
      number = if earlier == "0" { "{digit}" } else { "{earlier}{digit}" }
    } else if number.take() is some(whole) {
      found.push(whole)
    }
  }

  found
}
