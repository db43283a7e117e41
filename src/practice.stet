// How a practice endpoint behaves. Nothing here can reach the real clock or a random number.

// Where a session has got to. Times are milliseconds on its simulated clock, which starts at 0.
pub data Progress { clock_ms: Size = 0 }
