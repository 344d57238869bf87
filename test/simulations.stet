// Runs both simulations at full size. slow/simulations_on_plain.sh makes the checksums.
import ../bench/simulations { circuit, network }

const pops = 20_000_000

fn main() {
  compare("a large network", network(1_000_000, pops), 0xaaa7_0e89_2c59_8305)
  compare("a small network", network(1000, pops), 0xe4dc_4d47_e2a3_7adb)
  compare("a large circuit", circuit(1_000_000, pops), 0x8e5d_78ff_2def_a6ec)
  compare("a small circuit", circuit(1000, pops), 0x268a_2ecb_f674_4451)
}

fn compare(name: Str, checksum: u64, expected: u64) {
  if checksum != expected {
    panic("{name} ran differently, with checksum {checksum.hex(16)}")
  }
}
