import ../rules/screening { Counting }

pub view CountingSwitches(legend: Str, counting: Counting, on.change: Counting) {
  <fieldset>
    <legend>{legend}</legend>
    <div class="switches">
      <Switch
        label="Private showings"
        is_on={counting.private}
        on.change={on.change(Counting { ..counting, private: value })}
      />
      <Switch
        label="Unfinished cuts"
        is_on={counting.unfinished}
        on.change={on.change(Counting { ..counting, unfinished: value })}
      />
      <Switch
        label="Online releases"
        is_on={counting.online}
        on.change={on.change(Counting { ..counting, online: value })}
      />
    </div>
    <small class="muted">"A public showing of the finished film at a venue always counts."</small>
  </fieldset>
}

view Switch(label: Str, is_on: Bool, on.change: Bool) {
  <label>
    <input type="checkbox" role="switch" checked={is_on} on.change={on.change(checked)}/>{label}
  </label>
}
