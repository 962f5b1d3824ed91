import icons { Icon }

pub view Legend() {
  <ul aria-label="Key to the maps">
    <li><span class="swatch wasted"></span>"Wasted bytes"</li>
    <li><Icon name={icons.flame}/>"Busy field"</li>
    <li><span class="swatch split"></span>"Busy, and straddles a cache line"</li>
  </ul>
}
