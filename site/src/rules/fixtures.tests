import ./storyboard { Action, Phrase, Storyboard }

// Three actions of two seconds, each tied to the phrase that has its id. Send must follow Pay.
pub fn small_board() -> Storyboard {
  Storyboard(
    [
      Phrase { id: 1, name: "photo" },
      Phrase { id: 2, name: "pay" },
      Phrase { id: 3, name: "send" },
    ],
    [
      Action { id: 1, name: "Photo", phrase: 1, length: 2000, scene: :photo },
      Action { id: 2, name: "Pay", phrase: 2, length: 2000, scene: :payment },
      Action { id: 3, name: "Send", phrase: 3, length: 2000, scene: :send, after: [2] },
    ],
  ) catch _ {
    panic("the small storyboard is sound")
  }
}
