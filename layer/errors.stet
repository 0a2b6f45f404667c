pub type Error = | blocks_too_small

pub Error is Shown {
  fn text(self) -> Text {
    match self {
      :blocks_too_small => "the chip's blocks have no room for data after their headers"
    }
  }
}
