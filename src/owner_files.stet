// Reads the file in which a site names its owner's key. It's the only call that the service makes.
import client
import web
import ./site { SiteName }

pub port OwnerFiles {
  fetch(site: SiteName) within 10s -> found(Text) | unreadable
}

pub data OverHttps {}

pub OverHttps is OwnerFiles {
  fn fetch(self, site: SiteName) -> OwnerFiles.fetch {
    with Http = client.new_pool() { download(site) }
  }
}

default OwnerFiles = OverHttps {}

// This follows no redirect, since whoever runs the redirect's target needn't own this site.
fn download(site: SiteName) -> OwnerFiles.fetch {
  // A SiteName has nothing that needs escaping.
  address: Text = "https://{site}/.well-known/crawler-owner.txt"
  file = web.full_url(address)
  :response(response) =
    web.send_public(file, web.Request { max_body: 1_024 }) else return :unreadable
  if response.status == 200 { :found(response.lossy_text()) } else { :unreadable }
}
