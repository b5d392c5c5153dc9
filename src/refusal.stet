// Why a command won't do what it was asked, in words for the editor.
pub data Refusal { message: Text }

pub fn Refusal.new(message: Str) -> Refusal { Refusal { message } }
