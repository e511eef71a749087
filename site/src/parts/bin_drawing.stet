// A feed bin beside its chicken house, cut away to show what's in it.
import ../rules/feed { Load, total_pounds }
import ../words

// The inside of the bin runs from the tip of its hopper up to its eaves.
const floor_y = 230
const inside_height = 170

pub view BinDrawing(layers: List<Load>, bin_space: Int) {
  outline = "M40 60H160V185L108 230H92L40 185Z"
  percent_full = total_pounds(layers) * 100 / bin_space

  <figure class="bin">
    <svg viewBox="0 10 300 262" role="img" aria-label="The bins are {percent_full}% full">
      <clipPath id="bin-inside"><path d={outline}/></clipPath>
      <path class="wall" d="M196 262V196L262 166L300 183V262Z"/>
      <path class="roof" d="M188 200L262 166L300 183"/>
      <circle class="frame" cx="230" cy="226" r="15"/>
      <path class="frame" d="M230 211V241M217 218L243 234M217 234L243 218M256 262V214H284V262"/>
      <path class="frame" d="M44 185V262M156 185V262M44 205L156 255M156 205L44 255"/>
      <path class="auger" d="M100 230V240L196 212"/>
      <path class="inside" d={outline}/>
      <g clip-path="url(#bin-inside)">
        for i, layer in layers key i {
          <rect
            class="layer feed-{layer.feed.name}"
            x="40"
            width="120"
            y={floor_y - total_pounds(layers[..i + 1]) * inside_height / bin_space}
            height={layer.pounds * inside_height / bin_space + 1}
          />
        }
      </g>
      <path class="ribs" d="M40 85H160M40 110H160M40 135H160M40 160H160M40 185H160"/>
      <path class="frame" d={outline}/>
      <path class="wall" d="M36 60L88 28V20H112V28L164 60Z"/>
      <path class="ground" d="M4 263H298"/>
      <text x="176" y="92">"{percent_full}%"</text>
      <text class="small" x="177" y="112">"of {words.pounds(bin_space)}"</text>
    </svg>
    <figcaption>
      for layer in layers key layer.feed.name {
        <span class="feed-name feed-{layer.feed.name}">{words.loads([layer])}</span>
      }
    </figcaption>
  </figure>
}
