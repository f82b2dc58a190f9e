// Synopses that the package saved in its first format, which owners may have no tables for.

import codec

// `checksum` is of what it then answered for each rectangle.
pub data Saved { hex: Text, byte_size: Int, checksum: Int }

pub fn Saved.bytes(self) -> List<u8> {
  codec.from_hex(@hex.replace("\n", "")) else panic("it's hex")
}

// The counts 1 to 12, as 4 dates by 3 lead times, with every term.
pub const exact_a = Saved {
  hex: """
    4842533104000000030000004e0000000000000000000000000000000004000000010000000ecf00000000000008
    4e12fc1edcf400f4f7f7fdfdfdfd0000000000000000000000000000000000000100000000000000000000d64d3b
    18
    """,
  byte_size: 124,
  checksum: -1293796040281179428,
}

// (7 * date + 3 * lead) % 11, for 64 dates by 8 lead times, with events on dates 20 and 21.
pub const smallest_b = Saved {
  hex: """
    484253313e00000008000000b6090000000000000200000014000000150000000270be766a050000009c2c259505
    0800000001000000fe0057000f5b02200db649ff1300f76fffedbffd67005000ffa37ff4affff5bffed7ff11a00a
    2c000b50ff05400110004f00007c7ff83fff238017480201000000000000000007060b096c0920f6
    """,
  byte_size: 179,
  checksum: -1113912471920395010,
}

// The same, in a budget of 350 bytes.
pub const larger_b = Saved {
  hex: """
    484253313e00000008000000b6090000000000000200000014000000150000000270be766a050000009c2c259505
    0800000004000000fe00ffeaffffbefd0df7ffb54f82ffff8008160c0d6e0030c41007860098001000000008b649
    ff1300f76fffedbffd67005000ffa37ff4affff5bffed7ff11a00a2c800160012840fd9ffffa1f02e8fffa5f0004
    400110004fea0b000316000bf300df0bfefaf50500100b0b06f0f30611fbfb5e16f5ea0b8b3a5e4d05b02c750035
    64012ce61688daa2e6f3f9fc039fcfe71ff80707fc0749f50bf50b00000016ea0016ea00000a0af40a0af40a0af4
    16eaeaea0500000000000000000105070701050406010405070104050701040607904d0efb
    """,
  byte_size: 335,
  checksum: 231014262353693832,
}
