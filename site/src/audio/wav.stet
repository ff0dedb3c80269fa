// Writes samples as a WAV file, in 16-bit mono.
import ./instruments { sample_rate }

const bytes_per_sample = 2

pub fn encode(samples: [F32]) -> List<u8> {
  var sound = List<u8>()
  for sample in samples {
    sound.put_le16(u16.wrap((F64(sample) * 32_767.0).to_int_clamped(-32_767, 32_767)))
  }

  chunk("RIFF", concat(["WAVE", chunk("fmt ", format()), chunk("data", sound)]))
}

fn format() -> List<u8> {
  var fields = List<u8>()
  fields.put_le16(1)  // The samples aren't compressed.
  fields.put_le16(1)  // There's one channel.
  fields.put_le32(sample_rate)
  fields.put_le32(sample_rate * bytes_per_sample)
  fields.put_le16(bytes_per_sample)
  fields.put_le16(8 * bytes_per_sample)
  fields
}

fn chunk(name: Str, body: [u8]) -> List<u8> {
  var bytes: List<u8> = name.bytes
  bytes.put_le32(u32(body.size))
  bytes.extend(body)
  bytes
}
