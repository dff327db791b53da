@import "stet/look";
@import "./styles/frame.css";
@import "./styles/board.css";
@import "./styles/plan.css";
@import "./styles/painting.css";
@import "./styles/suggestions.css";
@import "./styles/trial.css";
@import "./styles/paper.css";

@palette { color: #2f4f8f; gray: warm }
