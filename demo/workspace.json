{
  "version": 2,
  "theme": "solarized",
  "windows": [
    {
      "focus": "draft",
      "panes": [
        { "type": "editor", "id": "notes", "file": "notes.md", "line": -4 },
        { "type": "editor", "id": "draft", "file": null, "line": 10 },
        { "type": "terminal", "folder": "src" }
      ]
    },
    { "panes": [{ "type": "hologram" }] }
  ]
}
