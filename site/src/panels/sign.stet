// The road sign that heads a closure's answer, and the plan's.

pub view RoadSign(headline: Str, detail: Str, is_idle: Bool = false) {
  <div class="sign" class.idle={is_idle} role="status"><b>{headline}</b><span>{detail}</span></div>
}
