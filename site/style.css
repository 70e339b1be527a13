@import "stet/look";
@import "./styles/stone.css";
@import "./styles/popup.css";
@import "./styles/leaf.css";
@import "./styles/ledger.css";
@import "./styles/letter.css";
@import "./styles/workshop.css";
@import "./styles/tour.css";
@import "./styles/desk.css";
@import "./styles/phone.css";

@palette { color: #9c2f27; gray: warm }

:root {
  --font-sans: "Iowan Old Style", "Palatino Linotype", Palatino, "Book Antiqua", Georgia, "Liberation Serif", serif;
  --font-heading: var(--font-sans);
  --font-size: 16.5px;
  --radius: 4px;
  --ink: #38271a;
  --faded-ink: #6b553c;
  --paper: #f8efd8;
  --rule: #d6c296;
  --rubric: #9c2f27;
  --gold: #e7bf62;
  --backdrop: #1d3335;
}
