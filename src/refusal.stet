// A run can't go ahead, for a reason that the owner can put right.
pub data Refusal { message: Text }
