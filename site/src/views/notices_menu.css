.current { flex: 0 1 auto; min-width: 0; font-weight: 600 }

.current span, .title {
  max-width: 24rem;
  overflow: hidden;
  text-overflow: ellipsis;
  white-space: nowrap;
}
