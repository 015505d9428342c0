// Performs a piece into a WAV file, with the same synthesizer that played it live.
import ../rules/piece { Piece }
import ./synth { Breath, Synth }

// The flutes have little above 6 kHz, so this rate loses nothing and keeps the file small.
const rate = 24_000
const channels = 2
const bytes_per_sample = 2
const block_ms = 10

// The echo is given this long to die away.
const tail_ms = 2500

pub fn record(piece: Piece) -> List<u8> {
  blocks = (piece.length_ms + tail_ms) / block_ms
  var samples = List.filled(rate * channels * block_ms / 1000, F32(0.0))
  var file = header(blocks * samples.size * bytes_per_sample), synth = Synth(F64(rate))
  for block in 0..blocks {
    ms = block * block_ms
    synth.blow(if ms < piece.length_ms { Breath.in_piece(piece, ms) } else { none })
    for flute in piece.credited_between(ms - block_ms, ms) { synth.pluck(flute) }
    synth.fill(edit samples)
    for sample in samples {
      file.put_le16(u16.wrap((F64(sample) * 32_767.0).to_int_clamped(-32_767, 32_767)))
    }
  }

  file
}

fn header(data_size: Int) -> List<u8> {
  var bytes = List<u8>()
  bytes.extend("RIFF")
  bytes.put_le32(u32(36 + data_size))
  bytes.extend("WAVEfmt ")
  bytes.put_le32(16)  // This is the size of the format's description.
  bytes.put_le16(1)   // This says that the samples are plain integers.
  bytes.put_le16(channels)
  bytes.put_le32(rate)
  bytes.put_le32(rate * channels * bytes_per_sample)
  bytes.put_le16(channels * bytes_per_sample)
  bytes.put_le16(8 * bytes_per_sample)
  bytes.extend("data")
  bytes.put_le32(u32(data_size))
  bytes
}
