// Shows entries as in "1=a 2-3:torn".
pub fn in_brief(entries: [Entry]) -> Text {
  entries
    .map(entry => match entry.content {
      :record(text) => "{entry.first}={text.utf8_lossy()}"
      :gap(reason) => "{entry.first}-{entry.last}:{reason.word}"
    })
    .join(" ")
}
