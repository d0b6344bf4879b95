// What other passengers shout across a call. Many have a number in them, since a stray number is
// what knocks a sum out of someone's head. None may sound like a payment.
pub const heckles: List<Text> = [
  "After robot, driver!",
  "Short left, please!",
  "Is it half past four already?",
  "Close that window, man!",
  "Eish, stage six again tonight.",
  "Sixty rand for a gatsby? Yoh!",
  "Shift up, there’s space for two more.",
  "Driver, turn up the music!",
  "I’m twenty minutes late!",
  "They lost three–nil, can you believe it?",
  "Drop me at number forty-two.",
  "Molo, sisi! Long time!",
  "Who’s got a charger?",
  "My ouma turns ninety on Sunday.",
  "Haibo, mind my eggs!",
  "Hello? Ja, I’m five minutes away.",
]
