// A line that can't be carried out. Nothing changes, and the caller is told the reason.
pub data Refusal { reason: Text }

pub fn Refusal.new(take reason: Text) -> Refusal { Refusal { reason } }
