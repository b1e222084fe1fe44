// Naming the count. Nothing here is given the heap, so a reply can only go by the clues.
import unicode
import ./advice
import ./field { Field }

// The total on the board that a text names, in digits, with or without the usual commas.
pub fn total_in(text: Str, totals: Field) -> Int? {
  claim if result is some(total) { 1 <= total <= totals.limit }

  typed = unicode.trim(text)
  total = try typed.replace(",", "").parse_digits(10)
  if typed.has(',') and typed != total.with_commas() { return none }
  if 1 <= total <= totals.limit { total } else { none }
}

// What a person is told when they send a total, or something that isn't one. The only lit total
// needs no reply.
pub fn reply_to(named: Int?, totals: Field) -> Text? {
  proved require named is not some(total) or 1 <= total <= totals.limit
  claim (result is none) == (named is some(total) and totals.lit == [total])
  claim if named is some(total) and not totals.lit.has(total) {
    result == advice.verdict(totals, total)
  }

  // A true total gets the same words as its rivals.
  spec rivals = totals.lit.size - 1
  claim if named is some(total) and totals.lit.has(total) and rivals > 0 {
    result
      == if rivals == 1 {
        "{total.with_commas()} fits every remainder, but so does 1 other total."
      } else {
        "{total.with_commas()} fits every remainder, but so do {rivals.with_commas()} other totals."
      }
  }

  total = named else return "Give a whole number from 1 to {totals.limit.with_commas()}."
  if totals.objection(total) is not none { return advice.verdict(totals, total) }
  match totals.lit.size - 1 {
    0 => none
    1 => "{total.with_commas()} fits every remainder, but so does 1 other total."
    others =>
      "{total.with_commas()} fits every remainder, but so do {others.with_commas()} other totals."
  }
}
