// A picture of the bottom, to go behind a heading. The deeper the site, the darker the water.

pub view Seascape(depth: Int, children: view(), ...div) {
  live lightness = max(14, 34 - depth / 180)

  <div
    class="seascape dark"
    style.background-color="hsl({198 + min(depth / 150, 28)} 75% {@lightness}%)"
    ...
  >
    // Each depth gets its own stretch of the floor.
    <span class="floor" style.background-position="{depth * 7 % 900}px 100%"></span>
    <span class="submersible"></span>
    <div class="over-water">children()</div>
  </div>
}
