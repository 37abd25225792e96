// README.md says to rebuild boards before their console, so a rebuilt board has to read both an old
// console and a new one. The old forms are what the package sent before it had warnings.
import bytes { Bytes }
import codec
import json { Json }
import tenths { Horns, Settings }

data Frame is Bytes, Json { horns: Horns }
data Setup is Bytes, Json { settings: Settings }

const frame = Frame { horns: Horns { shot: true } }
const setup = Setup { settings: Settings { tick_ms: 10 } }

fn bytes_of(hex: Str) -> List<u8> { codec.from_hex(hex) else panic("the test's hex is valid") }

test "a rebuilt board reads the horns and settings of a console from before warnings" {
  expect bytes.try_decode<Frame>(bytes_of("81085b82b24a4e950100")) == frame
  expect bytes.try_decode<Setup>(bytes_of("810e1383b452b3ca19dd19c05d19b0360a")) == setup
  expect json.decode_strict<Frame>(`{"horns":{"game":false,"shot":true}}`) == frame
}

test "a rebuilt console sends horns and settings with the warning's fields" {
  expect codec.hex(bytes.encode(frame)) == "81085b83b24ace6b4e95010000"
  expect codec.hex(bytes.encode(setup)) == "810e1384b452b3a8b3ca19dd19c05de019b0360a"
  expect json.encode(frame) == `{"horns":{"game":false,"shot":true,"warning":false}}`
}
