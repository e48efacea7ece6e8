// Returns the first year, the last and how many there are, if the whole phrase is read.
fn years_of(phrase: Str) -> (Int, Int, Int)? {
  var words = Words.new(phrase)
  years = try read_years(edit words)
  if words.is_done() { (years[0], years[years.size - 1], years.size) } else { none }
}

expect years_of(each("in 1900", "in the year 1900", "from 1900 to 1900")) == (1900, 1900, 1)
expect years_of(each("before 1900", "by 1899", "in the 1800s")) == (1850, 1899, 50)
expect years_of(each("after 1949", "since 1950", "in 1950 or later")) == (1950, 1956, 7)
expect years_of(each("after the 1940s", "in the 1950s", "in 1950-2000")) == (1950, 1956, 7)
expect years_of(each("between 1900 and 1909", "in the 1900s")) == (1900, 1909, 10)
expect years_of("in 1900, 1905 or 1910") == (1900, 1910, 3)
expect years_of("in 1900 or after 1954") == (1900, 1956, 3)
expect years_of("when the water came") == (1956, 1956, 1)
expect years_of(each("1900", "in the river", "in 1895s", "between 1910 and 1900")) is none
expect years_of(each("in 14", "in 1900-10", "in 99999999999999999999", "before")) is none
expect years_of(each("in 1849", "before 1850", "after 1956")) fails :beyond_memory

const places_for_a_year = """
  in N|during N|before N|earlier than N|after N|later than N|by N|up to N|since N|in the year N
  in or before N|in or after N|in N or later|in N or earlier|in 1900 or N|in N or 1900|in 1900, N
  between N and 1950|from N to 1950|in N-1950|between 1900 and N|from 1900 to N|in 1900-N
  """

test "wherever a year or a decade can stand, it has to be written in full" {
  suffix = each("", "s")
  for form in places_for_a_year.replace("\n", "|").split('|') {
    expect years_of(form.replace("N", "1930{suffix}")) is not none
    for number in [0, 30, 930] {
      phrase = form.replace("N", "{number}{suffix}")
      years = years_of(phrase) catch _ { continue }
      expect (phrase, years) == (phrase, none)
    }
  }
}
