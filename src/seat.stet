// A seat is one responder's part in one drill.

pub data Seat { user_id: Text }
