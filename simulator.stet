// Simulated hardware that provides the ports in board.stet, for tests and demos.

pub module

import ./board { Memory, memory_size }

const page_size = 32

// A memory chip, which starts blank.
pub data Eeprom {
  bytes: [u8; memory_size] = [0xff; memory_size],
  bytes_written: Int = 0,
  // Writes stop once `bytes_written` reaches this, as if the power had failed, and the page that
  // was being written is ruined.
  fails_at: Int? = none,
}

pub Eeprom is Memory {
  fn read(self, address: Size, edit bytes: [u8]) {
    bytes.copy_from(@bytes[address..address + bytes.size])
  }

  fn write(edit self, address: Size, bytes: [u8]) {
    for offset, byte in bytes {
      at = address + offset
      if @fails_at is some(limit) and @bytes_written >= limit {
        page = at - at % page_size
        if @bytes_written == limit { @bytes[page..page + page_size].fill(0x5a) }
      } else {
        @bytes[at] = byte
      }

      @bytes_written += 1
    }
  }
}
