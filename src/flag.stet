// Why a row makes no letter. Flags are saved with their run, and shown in its report.
import json { Json }

pub type Problem =
  | missing
  | not_text
  | not_a_number
  | not_true_or_false
  | not_a_list
  | unprintable
  | placeholder
  | fraction_of_a_cent
  | too_large
  | letter_too_long
  | letter_empty
  | too_long
  | duplicate
  | too_wide
  | not_an_object

// `field` is the place in the row, as in items[2].amount, or "" for the letter as a whole.
pub data Flag is Json { field: Text, problem: Problem }
