const leaves = 7

// One branch of a festival's laurel. The right-hand one is the left's mirror image.
pub view Laurel(is_right: Bool = false) {
  <svg viewBox="-52 -52 46 100" aria-hidden="true" class.right={is_right}>
    <path d="M -10.4 38.6 A 40 40 0 0 1 -25.7 -30.6" fill="none" stroke="currentColor"/>
    for leaf in 0..leaves {
      <g transform="rotate({leaf * 16 - 60}) translate(-40 0)">
        <Leaf angle={-38}/>
        <Leaf angle={46}/>
      </g>
    }
    <g transform="rotate(40) translate(-40 0)"><Leaf angle={4}/></g>
  </svg>
}

view Leaf(angle: Int) {
  <path d="M 0 0 Q -5 -7 0 -14 Q 5 -7 0 0" transform="rotate({angle})" fill="currentColor"/>
}
