// Synopses that the package saved in its second format, before it could be given rooms.

import ./first_format { Saved }

// (7 * date + 3 * lead) % 11, for 64 dates by 8 lead times, in the smallest budget.
pub const smallest_b = Saved {
  hex: """
    484253324000000008000000030a00000000000000000000000000000005000000010000008efcf391250a24000d
    03aaff0b80fb6f00fe7ffd0700f51f004c0004b0002cc002a8ffeafffb0b80fbdf00eebffab700ea1f000000f80f
    ff2300f5670101000000000003030309080b0a01000000000e9539e3bc
    """,
  byte_size: 152,
  checksum: -3293729230478701789,
}

// The same, with events on dates 20 and 21, in a budget of 350 bytes.
pub const larger_b = Saved {
  hex: """
    484253323e00000008000000b6090000000000000200000014000000150000000270be766a050000009c2c259505
    0800000004000000fe00ffeaffffbefd0df7ffb54f82ffff8008160c0d6e0030c41007860098001000000008b649
    ff1300f76fffedbffd67005000ffa37ff4affff5bffed7ff11a00a2c800160012840fd9ffffa1f02e8fffa5f0004
    400110004fea0b000316000bf300df0bfefaf50500100b0b06f0f30611fbfb5e16f5ea0b8b3a5e4d05b02c750035
    64012ce61688daa2e6f3f9fc039fcfe71ff80707fc0749f50bf50b00000016ea0016ea00000a0af40a0af40a0af4
    16eaeaea050000000000000000010507070105040601040507010405070104060702000000000c0d6e8e6b95
    """,
  byte_size: 342,
  checksum: 231014262353693832,
}
