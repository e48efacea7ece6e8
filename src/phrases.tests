import ./clauses
import ./samples { book }
import ./words { Words }

fn described(phrase: Str) -> Filter {
  var words = Words.new(phrase)
  clauses.read_party(edit words, book) else panic("the phrase wasn't read")
}

fn reworded(phrase: Str) -> Text {
  "{party(described(phrase), :singular, book)} / {party(described(phrase), :plural, book)}"
}

expect reworded("anyone") == "somebody / people"
expect reworded("tom or ann") == "Ann Thorne or Tom Garth / Ann Thorne or Tom Garth"
expect reworded("the Garth or Raine family") == "a Garth or Raine / Garths or Raines"
expect reworded("women of the Thornes") == "a Thorne woman / Thorne women"
expect reworded("people over 15") == "an adult / adults"
expect reworded("boys under 5") == "a male under 5 / males under 5"
expect reworded("Garths named Ann") == "a Garth named Ann Thorne / Garths named Ann Thorne"
expect reworded("her son aged 3") == "a son aged 3 / sons aged 3"

expect years_phrase([1850, 1851, 1900, 1910, 1911, 1955, 1956])
  == "before 1852, in 1900, between 1910 and 1911 or after 1954"

expect circumstances(Filter.of_kind(:death)) == ""

expect circumstances(Filter.everything().with_causes([:in_war, :of_fever]).only(:year(1918)))
  == "of fever or in the war in 1918"

expect [1, 2, 12, 13].map(count => times(count)).join(", ") == "once, twice, twelve times, 13 times"
