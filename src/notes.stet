// What a supervisor may write on a decision or a sign-off.

pub type Note = Text where it.size <= 2_000
