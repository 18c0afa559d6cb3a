// The seal that the shop stamps on the board when the cuts have relaxed.
import ./rules/menu { Rank }
import ./shop

table wording(rank: Rank) -> Str {
  :filled => "Ticket filled"
  :record => "Record beaten"
  :master => "Master cut"
}

pub view Stamp() {
  if shop.verdict is some(rank) {
    <div class="stamp">
      <span aria-hidden="true">{"★".repeat(rank.stars)}</span><b>{wording(rank)}</b>
    </div>
  }
}
