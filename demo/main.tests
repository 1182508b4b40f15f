import system { FakeLog, FakeStdout }

test "the tour prints what it should" {
  var stdout = FakeStdout.new()
  code = with Console = edit stdout, Log = FakeLog.new() { main() }
  expect code == 0
  expect stdout.out.utf8_lossy().trim() == """
    xorshift32 starts at 2463534242.
    After one step it's at 723471715.
    After 10^100 it's at 1831131393.
    2^32 - 1 steps bring every seed back: true.
    This takes one step back:
    uint32_t previous(uint32_t x) \{
      x ^= x << 5;
      x ^= x << 10;
      x ^= x << 20;
      x ^= x >> 17;
      x ^= (x << 13) ^ (x << 26);
      return x;
    }

    2^64 steps take xoroshiro128 from [1, 2] to [7420758724034209717, 9442990532527272306].
    Undoing them gives [1, 2].
    This takes one step back:
    void previous(uint64_t s[2]) \{
      s[1] = (s[1] << 27) | (s[1] >> 37);
      s[0] ^= s[1] ^ (s[1] << 16);
      s[0] = (s[0] << 40) | (s[0] >> 24);
      s[1] ^= s[0];
    }

    Decoding a Gray code of 8 bits is this matrix:
    10000000 + 0
    11000000 + 0
    11100000 + 0
    11110000 + 0
    11111000 + 0
    11111100 + 0
    11111110 + 0
    11111111 + 0
    It comes to:
    x ^= x >> 1;
    x ^= x >> 2;
    x ^= x >> 4;

    Bit 0 of the bank depends on the address bits 001001.
    Addresses 0 and 9 share a bank.
    Bank 5 has 8 addresses: [5, 12, 23, 30, 33, 40, 51, 58].
    """
}
