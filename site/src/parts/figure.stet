// One headline number, for a `<dl class="figures">`.
pub view Figure(label: Str, value: Str, detail: Str) {
  <div class="panel"><dt>{label}</dt><dd>{value}</dd><dd>{detail}</dd></div>
}
