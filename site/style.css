@import "stet/look";

@palette { color: #6c8cff; gray: cool }

/* Red, amber and green say how a room is doing, so the parts keep clear of them. */
:root {
  --font-size: 14px;
  --broken: #ff6f6a;
  --stuck: #ffc24d;
  --finished: #62d68a;
  --working: #8496c8;
  --catching-up: #e06cf5;
  --offline: #434b66;
  --room: #191e30;
  --room-edge: #2b3350;
}

.is-broken, .is-stranded { --tone: var(--broken) }
.is-stuck { --tone: var(--stuck) }
.is-working { --tone: var(--working) }
.is-catching_up { --tone: var(--catching-up) }
.is-finished { --tone: var(--finished) }
.is-offline { --tone: var(--offline) }

.part-0 { --part: #62b4ff }
.part-1 { --part: #b9a0ff }
.part-2 { --part: #55dcd2 }
.part-3 { --part: #ffa8d4 }
.part-4 { --part: #e8ecf8 }
.part-5 { --part: #c4a68a }

.console {
  display: grid;
  grid-template: "top top" auto "stage panel" minmax(0, 1fr) / minmax(0, 1fr) 360px;
  height: 100dvh;
  --popover: #1b2136;
  --secondary: #262d47;
  --accent: #323b5c;
  --border: var(--room-edge);
  background: #0e111c;
}

.stage { grid-area: stage; display: flex; flex-direction: column; gap: 8px; padding: 10px 14px }

/* While the set-up is refused, there's nothing true to preview. */
.stage[inert] { opacity: 0.12 }
.stage > footer { display: flex; flex-wrap: wrap; align-items: center; gap: 6px 16px; padding: 0 4px }

.panel {
  grid-area: panel;
  display: flex;
  flex-direction: column;
  border-left: 1px solid var(--border);
  background: #131726;
}

.panel-heading {
  display: flex;
  align-items: center;
  justify-content: space-between;
  padding: 10px 12px 8px 16px;
}

.panel-heading h2 { margin: 0; font-size: 1.1em }

/* A student or an assistant, outside the floor. */
.token {
  display: inline-grid;
  flex: none;
  place-items: center;
  width: 26px;
  height: 26px;
  border-radius: 50%;
  background: var(--part, #dfe5f7);
  color: #10131f;
  font-size: 12px;
  font-weight: 700;
}

.dialog-heading { display: flex; align-items: center; justify-content: space-between; gap: 12px }
.dialog-heading h2 { margin: 0 }

.long-menu { max-height: 300px; overflow-y: auto }

/* On a narrow screen the floor scrolls, and the panel stays in reach below it. */
@media (width < 900px) {
  .console { grid-template: "top" auto "stage" minmax(0, 1fr) "panel" 44dvh / minmax(0, 1fr) }
  .console:has(.setup) { grid-template-rows: auto minmax(0, 1fr) fit-content(70dvh) }

  /* The little that shows above the form is for the preview of the rooms. */
  .console:has(.setup) .pulse { display: none }
  .stage { padding: 8px; overflow-y: auto }
  .panel { border-top: 1px solid var(--border); border-left: 0; overflow-y: auto }
}
