// Snapshots that earlier versions really wrote, oldest first. Services may still hold such bytes,
// so never edit or regenerate these. hosts/rust/tests/library.rs has one more from before
// checksums.

import codec

// From before checksums. In the territory "n", Ann has accepted L1, Cy has gone away and Bob has
// declined L2.
pub fn declined_before_checksums() -> List<u8> {
  hex = "8226a542f4822741b1d362416e6643616e6e0143626f62014263790161426379a2051915d85d9491"
    + "60b0a4cd416e424c3119840360c1802a84fc01894b42561761a304f155e456176119ce1b00a3e111"
    + "0043616e6e011b00a3e1110043626f62011b00a3e11100426379011e0052e2931765066043616e6e"
    + "416e424c32192c016243626f62c0ef7bc0645a"
  from_hex(hex)
}

// From before periods, and without its checksum from before checksums. A test runs with each. Ann
// has accepted L1, worth 1,000.
pub fn sold_before_periods() -> List<u8> {
  body = "8226a542f4822741b1d362456e6f7274686443616e6e0143626f620160a1051915d85d949160b0a4"
    + "cd456e6f727468424c3119e80360c1802a84fc01894b42561761a204f155e456176119ce1b0065cd"
    + "1d0043616e6e011b0065cd1d0043626f62011e0052e2931765066043616e6e"
  from_hex(each("534c443130a5fccb", "") + body)
}

// From before periods. L1, worth 600, is on offer to Ann, and L2, worth 70, is Cy's.
pub fn on_offer_before_periods() -> List<u8> {
  hex = "534c44310c3a2ef38226a542f4822741b1d362456e6f7274686443616e6e0143626f620160a20519"
    + "15d85d949160b0a4cd456e6f727468424c3119580260c1c1f684fc01894b42561761a204f155e456"
    + "176119ce1b00a3e1110043616e6e011b00a3e1110043626f62011e0052e2931765066043616e6e45"
    + "6e6f727468424c32184660c15d4e426379"
  from_hex(hex)
}

// From before values could be corrected. L1, worth 1,000, was offered to Ann in Jan and accepted
// after it.
pub fn sold_before_value_corrections() -> List<u8> {
  hex = "534c44314822f78584971726a52bbb42f4a107d5131915503b1761949156d267eec0f7fc456e6f72"
    + "7468c0802a43616e6e19e803e0424c31822741b1d362456e6f7274686443616e6e0143626f620160"
    + "a102df30b692434a616ea107d5131915503b1761949156d267eec13143a202cc3917611b0065cd1d"
    + "43616e6e1b0065cd1d43626f62456e6f727468c0c1f643616e6e19e80382894b7fb21e0052e29317"
    + "65065878616e6e20776173206f6666657265642074686973206c6561642c20776f72746820313030"
    + "302c20696e20612074696520746861742077656e74206279206e616d652e0a2d20616e6e20287765"
    + "6967687420312920776173206c6576656c0a2d20626f62202877656967687420312920776173206c"
    + "6576656c424c31a1051915d85d949160b0a4cd456e6f727468424c3119e80360c1802a84fc01894b"
    + "42561761a204f155e456176119ce1b0065cd1d0043616e6e011b0065cd1d0043626f62011e0052e2"
    + "931765066043616e6e"
  from_hex(hex)
}

// From before blank owners were refused. L1 was reported with an empty one.
pub fn with_blank_owner() -> List<u8> {
  hex = "534c44316e484c0f84971726a52bbb42f4a108d5131915503b176194911da056d267eec013ee456e"
    + "6f727468c05d4e40198403e0e0424c31822741b1d3606060a1051915d85d949160b0a4cd456e6f72"
    + "7468424c3119840360c15d4e40"
  from_hex(hex)
}

// From before far deadlines were rejected. L1 was offered to Ann for 18,250 years, which was cut
// short to the last date.
pub fn with_deadline_cut_short() -> List<u8> {
  hex = "534c4431f018592c84971726a52bbb42f4a108d5131915503b176194911da056d267eec13143a102"
    + "cc3917611b00e9a43543616e6e456e6f727468c0c1f643616e6e198403e082894b7fb21f00000000"
    + "00000008585d616e6e20776173206f6666657265642074686973206c6561642c20776f7274682039"
    + "30302c20617320746865206f6e6c7920656c696769626c6520706572736f6e2e0a2d20616e6e2028"
    + "77656967687420312920776173206c6576656c424c31822741b1d362456e6f7274686243616e6e01"
    + "6060a1051915d85d949160b0a4cd456e6f727468424c3119840360c1c1f685fc01894b42561761d7"
    + "c4a104f155e456176119ce1b00e9a4350043616e6e011f00000000000000086043616e6ee0"
  from_hex(hex)
}

// From before misses were counted. Bob missed L1 in Jan, and again after it.
pub fn with_uncounted_misses() -> List<u8> {
  hex = "534c4431aa23e6d884971726a52bbb42f4a208d5131915503b176194911da056d267eec13143a102"
    + "cc3917611b00e9a43543626f62456e6f727468c0c1f643626f62198403e082894b7fb21e00242cff"
    + "176506585d626f6220776173206f6666657265642074686973206c6561642c20776f727468203930"
    + "302c20617320746865206f6e6c7920656c696769626c6520706572736f6e2e0a2d20626f62202877"
    + "656967687420312920776173206c6576656c424c31c13143a102cc3917611b00e9a43543626f6245"
    + "6e6f727468c017b343626f62198403e0e0424c31822741b1d362456e6f7274686243626f620160a1"
    + "02df30b692434a616ea208d5131915503b176194911da056d267eec13143a102cc3917611b00e9a4"
    + "3543626f62456e6f727468c0c1f643626f62198403e082894b7fb21e0052e293176506585d626f62"
    + "20776173206f6666657265642074686973206c6561642c20776f727468203930302c206173207468"
    + "65206f6e6c7920656c696769626c6520706572736f6e2e0a2d20626f622028776569676874203129"
    + "20776173206c6576656c424c31c13143a102cc3917611b00e9a43543626f62456e6f727468c017b3"
    + "43626f62198403e0e0424c31a1051915d85d949160b0a4cd456e6f727468424c311984036243626f"
    + "62c001d6c0b33e"
  from_hex(hex)
}

fn from_hex(hex: Str) -> List<u8> { codec.from_hex(hex) else panic("it's hex") }
