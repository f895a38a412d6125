part of regions

proof fn colors_merge(top: Color, middle: Color, blend: Blend) {
  claim every channel: Channel {
    every below: Shade {
      top.shade(channel).over(middle.shade(channel), blend).over(below, blend)
        == top.shade(channel).over(middle.shade(channel).over(below, blend), blend)
    }
  } by {
    shade.like_blends_merge(top.shade(channel), middle.shade(channel), below, blend)
  }
}
