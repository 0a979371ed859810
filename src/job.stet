// A job as it's saved.
import ../share/terms { Terms }
import ./state { Paragraph }

pub type Title = Text
  where not it.is_blank() and it.char_count() <= 100, "Enter a title of up to 100 characters."

// All that the manager sets up.
pub data Plan { title: Title, description: Paragraph = "", terms: Terms, neighbor_ids: List<Text> }

pub data Job { id: Text, plan: Plan }
