@import "stet/look";
@import "./styles/stone.css";

@palette { color: #9c2f27; gray: warm }
