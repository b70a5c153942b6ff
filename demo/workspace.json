{
  "version": 2,
  "theme": "solarized",
  "windows": [
    {
      "panes": [
        { "type": "editor", "file": "notes.md", "line": -4 },
        { "type": "editor", "file": null, "line": 10 },
        { "type": "terminal", "folder": "src" }
      ]
    },
    { "panes": [{ "type": "hologram" }] }
  ]
}
