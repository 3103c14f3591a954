// Writes sound as a WAV file: 16 bits a sample, in stereo.

pub const sample_rate = 32_000

const bytes_per_frame = 4

pub fn encode(left: [F32], right: [F32]) -> List<u8> {
  require left.size == right.size

  data_size = u32(left.size * bytes_per_frame)
  var file = concat(["RIFF"])
  file.put_le32(36 + data_size)
  file.extend("WAVEfmt ")
  file.put_le32(16)  // The size of the format's description, which follows.
  file.put_le16(1)   // The samples are plain integers.
  file.put_le16(2)   // There are two channels.
  file.put_le32(sample_rate)
  file.put_le32(sample_rate * bytes_per_frame)
  file.put_le16(bytes_per_frame)
  file.put_le16(16)  // This is the number of bits in a sample.
  file.extend("data")
  file.put_le32(data_size)
  for i, sample in left {
    file.put_le16(quantize(sample))
    file.put_le16(quantize(right[i]))
  }

  file
}

fn quantize(sample: F32) -> u16 {
  u16.wrap((F64(sample) * 32767.0).to_int_clamped(-32767, 32767))
}
