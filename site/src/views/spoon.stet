import ../rules/point { Point }
import ./sketch { line_through, translate }

// A spoon whose handle runs from `elbow` to the middle of its bowl.
pub view Spoon(elbow: Point, bowl: Point, is_full: Bool = false) {
  <g class="spoon">
    <path class="edge" d={line_through([elbow, bowl])}/>
    <path class="handle" d={line_through([elbow, bowl])}/>
    <g class="bowl" transform={translate(bowl)}>
      <g transform="rotate({elbow.degrees_to(bowl)})">
        <ellipse class="silver" rx="0.5" ry="0.68"/>
        if is_full { <ellipse class="spoonful" rx="0.33" ry="0.49"/> }
      </g>
    </g>
  </g>
}
