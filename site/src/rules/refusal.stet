// Why a change isn't made. wording.stet has what the person is told.
import ./form { Quarter, Year }

pub type Refusal =
  | blank_name
  | name_taken(Text)
  | name_elsewhere(Text)
  | too_many_people
  | more_to_lose
  | quarter_taken(Quarter)
  | book_replaced
  | quarter_gone
  | quarters_changed
  | other_year(file: Year?, form: Year?)
  | unmatched(Text)
  | same_village(Text, Text)
