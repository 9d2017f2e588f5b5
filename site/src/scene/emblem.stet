// Each color has a shape too, for people who can't tell the colors apart.
import ../rules/color { Color }

table outline_of(color: Color) -> Str {
  :red    => "M0 7C-12 -1 -5 -10 0 -3.5C5 -10 12 -1 0 7Z"
  :yellow => "M0 -9Q1.5 -1.5 9 0Q1.5 1.5 0 9Q-1.5 1.5 -9 0Q-1.5 -1.5 0 -9Z"
  :green  => "M0 -7.5L7 5H-7Z"
  :blue   => "M-5.5 -5.5h11v11h-11Z"
}

pub view Emblem(color: Color) {
  <g class="emblem paint-{color.name}">
    <circle r="13"/>
    <path d={outline_of(color)}/>
  </g>
}
