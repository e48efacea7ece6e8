// Returns the first year, the last and how many there are, if the whole phrase is read.
fn years_of(phrase: Str) -> (Int, Int, Int)? {
  var words = Words.new(phrase)
  years = try read_years(edit words)
  if words.is_done() { (years[0], years[years.size - 1], years.size) } else { none }
}

expect years_of(each("in 1900", "in the year 1900", "from 1900 to 1900")) == (1900, 1900, 1)
expect years_of(each("before 1900", "by 1899", "in the 1800s")) == (1850, 1899, 50)
expect years_of(each("after 1949", "since 1950", "in 1950 or later")) == (1950, 1956, 7)
expect years_of(each("after the 1940s", "in the 1950s", "in 1950-2000")) == (1950, 1956, 7)
expect years_of(each("between 1900 and 1909", "in the 1900s")) == (1900, 1909, 10)
expect years_of("in 1900, 1905 or 1910") == (1900, 1910, 3)
expect years_of("in 1900 or after 1954") == (1900, 1956, 3)
expect years_of("when the water came") == (1956, 1956, 1)
expect years_of(each("1900", "in the river", "in 1895s", "between 1910 and 1900")) is none
expect years_of(each("in 1900-10", "in 99999999999999999999", "before")) is none
expect years_of(each("in 1849", "before 1850", "after 1956", "in 14")) fails :beyond_memory
