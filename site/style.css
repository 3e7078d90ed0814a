@import "stet/look";
@palette { color: #4a6fb5; gray: cool }

html, body { margin: 0; height: 100%; overflow: hidden; background: #e9edf5; }
canvas { position: fixed; inset: 0; width: 100%; height: 100%; touch-action: none; outline-offset: -3px; }

.panel {
  padding: 0.6rem 0.85rem;
  border-radius: 0.75rem;
  color: #eef2fa;
  background: rgb(20 27 45 / 0.88);
  box-shadow: 0 2px 14px rgb(10 16 34 / 0.3);
}

.notice { position: fixed; top: 50%; left: 50%; translate: -50% -50%; }
