// Why a request was refused. The client gets "ERR" and the case's name.
pub type Refusal =
  | unknown          // There's no such command.
  | denied           // Nobody has that token.
  | try_later        // This address has sent too many wrong tokens.
  | forbidden        // The command is for another role.
  | bad              // The line is blank, or an argument is missing, malformed or out of range.
  | no_neighborhood  // No household on the map is in that neighborhood.
  | no_household     // The map has no such household.
  | no_place         // The map has no such place.
  | no_path          // The map has no such path.
  | no_notice        // No notice has had that number.
  | ended            // That notice has ended.
  | not_addressed    // That notice isn't for that household.
  | not_yours        // That household isn't on this volunteer's list.
  | overtaken        // That notice is live, and so is a later one to one of its neighborhoods.
  | full             // Too many notices are live. End one first.
  | down             // The disk failed, or the server is stopping. It's safe to try again.
                     // After a CLOSE, the path is closed all the same, but a restart may open it.

pub fn Refusal.reply(self) -> Text { "ERR {@name}" }
