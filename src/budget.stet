// Counts the calls of the function under test, against the tester's cap.

// A call was needed, and there was none left.
pub data OutOfCalls {}
