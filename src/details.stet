// Fits years, a cause or the other side to the last thing that they did.
import ./clauses { Clause }
import ./descriptions
import ./history { Kind }
import ./marks { Deed, Role }
import ./notebook { Notebook }
import ./outline { Edit, Outline, edited, gap, marked, marked_in, replacing, spelled_out, text_of }
import ./rewording
import ./swaps
import ./words { Words }

const roles: List<Role> = [:years, :cause, :other]

// Some details, and the deed in `last` that they fit.
pub data Details { last: Outline, deed: Deed, words: Words, clause: Clause }

// Returns none unless the whole phrase is details that the last deed can have.
pub fn fit(last: Outline, phrase: Str, book: Notebook) -> Details? {
  deed = try last.done().last()

  // Only "rescues" are "of the Garths". Elsewhere that describes those who did the thing.
  if last.form() is not :events and descriptions.read(phrase, book) is not none { return none }

  // In "people did Tom quarrel with", the other side is Tom.
  if last.form() is :others
      and rewording.as_census(last, book) is some(reworded)
      and fit(reworded, phrase, book) is some(details)
      and details.has(:other) {
    return details
  }

  // "Promises" are both "to Ann" and "by Seth".
  can_be_turned = last.form() is :events and deed.kind is :promise | :rescue
  (words, clause) = try (read(phrase, deed.kind, deed.is_passive, book)
    else if can_be_turned { read(phrase, deed.kind, true, book) } else { none })
  details = Details { last, deed, words, clause }
  if last.form() is :others and deed.kind.is_mutual and details.has(:other) {
    none
  } else {
    details
  }
}

fn read(phrase: Str, kind: Kind, is_passive: Bool, book: Notebook) -> (Words, Clause)? {
  var words = Words.new(phrase), clause = Clause { ..Clause(kind), is_passive }
  clause.read_details(edit words, book)
  has_description = words.marks.any(mark => mark.role is :age | :qualifier)
  if not words.is_done() or has_description or roles_in(words).is_empty() { return none }
  (words, clause)
}

fn Details.has(self, role: Role) -> Bool { roles_in(@words).has(role) }

fn roles_in(words: Words) -> List<Role> { roles.filter(role => not marked(words, role).is_empty()) }

// Fits "1932" as "in 1932", and "fever" as "of fever".
pub fn fit_bare(last: Outline, phrase: Str, book: Notebook) -> Details? {
  deed = try last.done().last()
  for link in "in|{clauses.cause_links(deed.kind)}".split('|') {
    if fit(last, "{link} {phrase}", book) is some(details) { return details }
  }

  none
}

// Returns the last question with these details as well as its own.
pub fn Details.added(self) -> Text? {
  // Those who "moved out" left because of the dam only while no other cause is given.
  is_cause_implied = @deed.is_for_the_dam and marked_in(@last.words, @deed, :cause).is_empty()
  if is_cause_implied and @has(:cause) and @clause.filter.causes() != [:moved_out] { return none }
  edited(@last.words, [adding(@deed, @words.text())])
}

// Returns the last question with these details in place of its own. They have to be of one sort.
pub fn Details.swapped(self, book: Notebook) -> Text? {
  if roles_in(@words).size > 1 { return none }
  if @clause.is_passive and not @deed.is_passive {
    doers = @without_link(text_of(@words, marked(@words, :other)[0]))
    return swaps.swap_doers(@last, doers, try descriptions.read(doers, book), book)
  }

  // "To tend Edwin's grave" is one thing to say, but changes two.
  (words, _) = read(spelled_out(@words), @clause.kind, @clause.is_passive, book)
    else panic("spelling out keeps the meaning")
  edited(@last.words, roles_in(words).flat_map(role => {
    @edits_for(role, marked(words, role).map(mark => text_of(words, mark)).join(" {gap} "))
  }))
}

fn Details.edits_for(self, role: Role, text: Str) -> List<Edit> {
  var edits = marked_in(@last.words, @deed, role).map(each => replacing(each, gap))
  if role is :other and marked(@last.words, :partner).first() is some(partner) {
    is_among = text_of(@last.words, partner) is "among" | "within"
    edits.push(replacing(partner, if is_among { "{text} by" } else { @without_link(text) }))
  } else if edit edits.first() is some(first) {
    first.text = text
  } else {
    edits.push(adding(@deed, text))
  }

  edits
}

fn Details.without_link(self, text: Str) -> Text {
  var words = Words.new(text)
  words.accept(@clause.object_links())
  words.rest()
}

pub fn adding(deed: Deed, details: Str) -> Edit {
  Edit { start: deed.mark.end, end: deed.mark.end, text: "{gap} {details}" }
}
