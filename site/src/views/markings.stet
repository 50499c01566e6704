// The lines that are painted on a court or a field, measured in half meters. They're only
// decoration.
import ../rules/catalog { Kind }
import ../rules/grid { Grid }

pub view Markings(kind: Kind, grid: Grid) {
  stretch = F64(Grid.half_meter.side) / F64(grid.side)

  <g class="markings" transform="scale({stretch})" style.--stretch="{stretch}">
    match kind {
      :studio | :apartment | :custom => {}
      :circus => <path d="M13 9l1.2 2.4l2.6 .4l-1.9 1.8l.5 2.6l-2.4-1.2l-2.4 1.2l.5-2.6l-1.9-1.8l2.6-.4z{circle(13, 13, 11)}"/>
      :tennis => <BothEnds length={48} lines="M0 2.75h24M0 19.25h24M11 2.75v16.5M11 11h13M24 0v22"/>
      :gym => <BothEnds
        length={62}
        lines="M31 2H3v30h28zM3 12h11.6v10H3M14.6 13.4a3.6 3.6 0 0 1 0 7.2M3 3.8h6a13.5 13.5 0 0 1 0 26.4H3{circle(31, 17, 4)}"
      />
      :pool => for lane in 1..10 { <path d="M0 {lane * 5}h100" stroke-dasharray="1.2 .6"/> }
      :rink => <BothEnds
        length={120}
        lines="M8 3v54M45 0v60M60 0v60{circle(60, 30, 9)}{circle(20, 16, 9)}{circle(20, 44, 9)}"
      />
      :soccer => <BothEnds
        length={210}
        lines="M105 0v136M0 28h33v80H0M0 50h11v36H0M33 53.4a18.3 18.3 0 0 1 0 29.2{circle(105, 68, 18)}"
      />
      :baseball => <path d="M0 145h55v55M0 122a58 58 0 0 1 78 78{circle(26, 174, 5)}"/>
    }
  </g>
}

view BothEnds(length: Int, lines: Str) {
  <path d={lines}/>
  <path d={lines} transform="translate({length} 0) scale(-1 1)"/>
}

fn circle(x: Int, y: Int, radius: Int) -> Text {
  "M{x - radius} {y}a{radius} {radius} 0 0 0 {2 * radius} 0a{radius} {radius} 0 0 0 {-2 * radius} 0"
}
