// An errand, as it's saved. A form shows the message that follows each `where`.
import /share/limits { max_checklist_items }

pub type Title = Text
  where not it.is_blank() and it.char_count() <= 80, "Enter a title of up to 80 characters."

pub type Brief = Text
  where not it.is_blank() and it.char_count() <= 600, "Say what to do, in up to 600 characters."

// A question to which a good kiosk gets a yes.
pub type Question = Text
  where not it.is_blank() and it.char_count() <= 140, "Ask a question of up to 140 characters."

// Reports and problems know an item by its question. The id only tells a form's rows apart.
pub data ChecklistItem { key id: Int, question: Question }

pub type Checklist = List<ChecklistItem>
  where 1 <= it.size <= max_checklist_items, "A checklist has 1 to 8 items."

// What a tester is asked to do, and what to look out for.
pub data Script { title: Title, brief: Brief, checklist: Checklist }

pub data Errand { script: Script, is_in_use: Bool }
