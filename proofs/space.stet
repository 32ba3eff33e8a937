// Lemmas about regions that touch.
part of space

// A step is still a step when more axes wrap.
pub proof fn touching_lasts<n>(
  a: Region<n>,
  b: Region<n>,
  contact: Contact,
  fewer: Wrapping<n>,
  more: Wrapping<n>,
) {
  require more.box == fewer.box, every axis in 0..n { more.wraps[axis] or not fewer.wraps[axis] }
  claim if touches(a, b, contact, fewer) { touches(a, b, contact, more) }

  if touches(a, b, contact, fewer) {
    prove is_step(facing(a, b, fewer.box), facing(b, a, fewer.box), contact, more)
  }
}

// A step can be taken backward.
pub proof fn touching_is_mutual<n>(
  a: Region<n>,
  b: Region<n>,
  contact: Contact,
  wrapping: Wrapping<n>,
) {
  claim if touches(a, b, contact, wrapping) { touches(b, a, contact, wrapping) }

  if touches(a, b, contact, wrapping) {
    prove is_step(facing(b, a, wrapping.box), facing(a, b, wrapping.box), contact, wrapping)
  }
}
