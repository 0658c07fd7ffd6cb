@import "stet/look";
@import "./styles/page.css";
@import "./styles/timeline.css";
@import "./styles/lanes.css";
@import "./styles/trays.css";
@import "./styles/recipe.css";
@import "./styles/results.css";
@import "./styles/sheets.css";

@palette { color: #b4501e; gray: warm }
