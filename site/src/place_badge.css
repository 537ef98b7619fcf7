.place {
  display: inline-grid;
  flex: none;
  place-items: center;
  width: 2.9em;
  height: 2.9em;
  border-radius: 50%;
  box-shadow: inset 0 0 0 1px color-mix(in srgb, currentColor 30%, transparent);
  font-size: .8em;
  font-weight: 700;
}

.place-1 { background: #fbd34d; color: #4a3500; box-shadow: inset 0 0 0 .18em #e3ac12 }
.place-2 { background: #e3e7ec; color: #2f3742; box-shadow: inset 0 0 0 .18em #b4bdc9 }
.place-3 { background: #f0be94; color: #4d2708; box-shadow: inset 0 0 0 .18em #cf8b52 }
