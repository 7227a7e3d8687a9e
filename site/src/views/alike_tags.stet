// The warning for a herd that has alike tags, which only an older save or its backup can have
// brought in.
import ../rules/alike { alike_sets }
import ../state

// Most changes leave the tags as they were.
live tags = Set.of(state.ranch.herd.animals.keys())

pub live alike_warning = warning_for(alike_sets(@tags))

fn warning_for(sets: [List<Text>]) -> Text? {
  first = try sets.first()
  warning = "The tags {first[0]} and {first[1]} are alike. "
    + "If they're one animal, it could be sold while it's waiting."
  others = sets.sum(set => set.size * (set.size - 1) / 2) - 1
  if others == 0 { return warning }
  "{warning} {others.with_noun("other pair is", "other pairs are")} alike too."
}

pub view AlikeNotice() {
  warning = @alike_warning else return

  <div class="alert danger alike-notice">
    <p>
      "{warning} "
      <span class="screen-only">
        "Under " <a href="/herd">"Herd"</a>
        ", keep one record with all its treatments, or retag one if they're two animals."
      </span>
    </p>
  </div>
}
