{
  "cpu_percent": 0.5,
  "interval_seconds": 1,
  "services": [
    {
      "name": "radio",
      "process": "hostapd",
      "measurements": [
        { "metric": "rss_kb", "deadline_seconds": 2 },
        { "metric": "cpu_ms" },
        { "metric": "pss_kb", "trigger": { "metric": "rss_kb", "change": 512 } }
      ]
    }
  ]
}
