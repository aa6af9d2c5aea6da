{"items": [
  {"id": "laptop", "kind": "screen", "mode": "2256x1504"},
  {"id": "projector", "kind": "screen", "mode": "1920x1080"},
  {"id": "mail", "kind": "workspace", "needs": ["laptop"]},
  {"id": "talk", "kind": "workspace", "needs": ["projector"], "columns": 0},
  {"id": "inbox", "kind": "window", "needs": ["mail"]},
  {"id": "slides", "kind": "window", "needs": ["talk"]},
  {"id": "blur", "kind": "plugin"},
  {"id": "terminal", "kind": "window", "needs": ["mail", "blur"]}
]}
