import ./play { Play }

const macbeth_bytes: [u8] = embed "../samples/macbeth.txt"

pub fn macbeth_script() -> Text { macbeth_bytes.utf8() else panic("the sample is UTF-8") }

pub fn macbeth() -> Play { Play.new(macbeth_script()) }
